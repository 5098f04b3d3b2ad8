import browser
import icons { Icon }
import widgets/dialog
import widgets/tabs
import widgets/toasts
import widgets/tooltips
import ./clicks { focus_on_release }
import ./commands
import ./document
import ./drawing/patterns { Patterns }
import ./file_menu { FileMenu }
import ./findings { Findings, Rain }
import ./help { Help }
import ./inspector/inspector { Inspector }
import ./plot { Plot }
import ./sheet/sheet { Sheet }
import ./side_view { SideView }
import ./toolbar { Toolbar }

table Screen | label: Str {
  plan       | "Plan"
  sheet      | "Job sheet"
}

var screen = Screen.plan

view Page() {
  <div class="app" on.keydown={commands.hear(event, is_on_plan: @screen == :plan)}>
    <TopBar/>
    <main>
      <tabs.Panel id="screens" class="screen">
        match @screen {
          :plan => <Workspace/>
          :sheet => <Sheet/>
        }
      </tabs.Panel>
    </main>
    <Patterns/>
    <dialog.ConfirmDialog/>
    <toasts.ToastList/>
    <tooltips.Tooltips/>
  </div>
}

view Workspace() {
  <div class="workspace">
    <div class="drawings"><Toolbar/><Plot/><SideView/></div>
    <aside class="side-panel" on.mount={focus_on_release(element)}>
      <Rain/><Findings/><Inspector/>
    </aside>
  </div>
}

view TopBar() {
  <header class="top-bar">
    <h1><img src="/icon.svg" alt=""/><span>"Gutter and Downspout Planner"</span></h1>
    <tabs.Tabs
      id="screens"
      aria-label="Screens"
      items={Screen.all}
      selected={@screen}
      on.select={@screen = value}
    >
      view label(tab) { {tab.label} }
    </tabs.Tabs>
    <div class="actions">
      <FileMenu/>
      <button
        class="ghost icon"
        aria-label="Undo"
        data-tip="Undo"
        disabled={not document.can_undo}
        on.click={commands.run(:undo)}
      >
        <Icon name={icons.undo_2}/>
      </button>
      <button
        class="ghost icon"
        aria-label="Redo"
        data-tip="Redo"
        disabled={not document.can_redo}
        on.click={commands.run(:redo)}
      >
        <Icon name={icons.redo_2}/>
      </button>
      <Help/>
    </div>
  </header>
}
