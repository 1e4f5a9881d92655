// The page's title, and what can be done to the painting as a whole.
import icons { Icon }
import uploads
import widgets/menus { Menu, MenuItem }
import ./files
import ./keys
import ./length_form
import ./playback
import ./replacing
import ./rules/scenes { Scene }
import ./studio

pub view Masthead() {
  <header class="masthead">
    <h1>"Wind Through the Pass"</h1>
    <button
      class="ghost icon"
      aria-label="Undo"
      data-tip="Undo"
      disabled={not studio.history.can_undo()}
      on.click={studio.step_back()}
    >
      <Icon name={icons.undo_2}/>
    </button>
    <button
      class="ghost icon"
      aria-label="Redo"
      data-tip="Redo"
      disabled={not studio.history.can_redo()}
      on.click={studio.step_forward()}
    >
      <Icon name={icons.redo_2}/>
    </button>
    <button class="ghost icon" aria-label="Help" data-tip="Help" on.click={keys.show_help()}>
      <Icon name={icons.circle_question_mark}/>
    </button>
    <Menu class="ghost">
      view label() { "New" <Icon name={icons.chevron_down}/> }
      for scene in Scene.all {
        <MenuItem on.click={replacing.replace_with(scene.painting())}>{scene.label}</MenuItem>
      }
    </Menu>
    <uploads.FileButton
      class="ghost"
      accept=".json"
      multiple={false}
      on.files={for file in value { files.open_painting(file) }}
    >
      "Open"
    </uploads.FileButton>
    <Menu class="primary">
      view label() { <Icon name={icons.download}/>"Save" }
      <MenuItem on.click={length_form.ask(1920)}>"Looping video, 1920 × 1080"</MenuItem>
      <MenuItem on.click={length_form.ask(640)}>"Looping video, 640 × 360"</MenuItem>
      <MenuItem on.click={files.save_still(playback.frame)}>"This frame, 2560 × 1440"</MenuItem>
      <MenuItem on.click={files.save_painting()}>"Painting, to open again"</MenuItem>
    </Menu>
  </header>
}
