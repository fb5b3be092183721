// The top of the page, and the dialogs that open from it.
import icons { Icon }
import widgets/dialog
import ./logbook { Logbook, Tally }
import ./manual { Manual }
import ./progress

type Booklet = manual | logbook

pub view Masthead() {
  var open: Booklet? = none

  <header class="masthead">
    <h1>"Steady the Trace"</h1>
    if progress.is_complete {
      <p class="finished"><Icon name={icons.award}/>"The bench is clear: "<Tally/></p>
    } else {
      <p class="tagline">
        "Make the signal stand still, and prove that your measurement can be trusted."
      </p>
    }
    <button class="ghost small" on.click={@open = :manual}>
      <Icon name={icons.book_open}/>"Manual"
    </button>
    <button class="ghost small" on.click={@open = :logbook}>
      <Icon name={icons.notebook_text}/>"Logbook"
    </button>
  </header>
  if @open == :manual {
    <Paper title="Manual" is_broad={true} on.close={@open = none}><Manual/></Paper>
  }
  if @open == :logbook {
    <Paper title="Logbook" on.close={@open = none}><Logbook/></Paper>
  }
}

view Paper(title: Str, is_broad: Bool = false, children: view(), on.close) {
  <dialog.Dialog
    class="paper light"
    class.broad={is_broad}
    aria-label={title}
    on.close={on.close()}
  >
    <div class="paper-top">
      <h2>{title}</h2>
      <button class="ghost icon" aria-label="Close" on.click={on.close()}>
        <Icon name={icons.x}/>
      </button>
    </div>
    children()
  </dialog.Dialog>
}
