import site
import widgets/toasts
import widgets/tooltips
import ./advice { Advice }
import ./keys
import ./length_form
import ./masthead { Masthead }
import ./notices
import ./picture { Picture }
import ./recorder
import ./replacing
import ./studio
import ./surface { Surface }
import ./toolbox { Toolbox }
import ./transport { Transport }

const config = site.Config { base: "./", wasm: ["site/src/rules/contours"] }

// No control can replace the painting without the question that guards it.
claim never uses studio.start_from except [replacing.replace_with]

// Nor can anything give a notice that wouldn't wait to be seen.
claim never uses toasts.show except [notices.give]

view Page() {
  <main class="dark" on.keydown={keys.press(event)}>
    <Masthead/>
    <div id="stage" class="stage"><Picture/><Surface/><Advice/></div>
    <Transport/>
    <Toolbox/>
    <keys.Help/>
    <length_form.Question/>
    <recorder.Progress/>
    <replacing.Question/>
    <toasts.ToastList/>
    <tooltips.Tooltips/>
  </main>
}
