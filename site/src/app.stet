import icons { Icon }
import site
import widgets/toasts
import widgets/tooltips
import ./picture { Picture }
import ./studio
import ./surface { Surface }
import ./toolbox { Toolbox }
import ./transport { Transport }

const config = site.Config { base: "./", wasm: ["site/src/rules/contours"] }

view Page() {
  <main class="dark">
    <Masthead/>
    <div id="stage" class="stage"><Picture/><Surface/></div>
    <Transport/>
    <Toolbox/>
    <toasts.ToastList/>
    <tooltips.Tooltips/>
  </main>
}

view Masthead() {
  <header class="masthead">
    <h1>"Wind Through the Pass"</h1>
    <button
      class="ghost icon"
      aria-label="Undo"
      data-tip="Undo"
      disabled={not studio.history.can_undo()}
      on.click={studio.step_back()}
    >
      <Icon name={icons.undo_2}/>
    </button>
    <button
      class="ghost icon"
      aria-label="Redo"
      data-tip="Redo"
      disabled={not studio.history.can_redo()}
      on.click={studio.step_forward()}
    >
      <Icon name={icons.redo_2}/>
    </button>
  </header>
}
