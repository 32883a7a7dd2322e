// Explains how each figure on the page is worked out.
import icons { Icon }
import widgets/dialog

table Topic | title: Str                      | text: Str {
  routine   | "The routine"                   | "Start a session, run the reference car, try a few configurations, and run the reference again. Adopt what works in the family tree. Now and then, run today's car and the starting car in one session."
  drift     | "Drift"                         | "The tunnel is taken to drift steadily from one reference run to the next, and a run's gain is its height above that line. A run without a reference run on both sides stays provisional, and is left out of the totals."
  scatter   | "Scatter"                       | "The season's scatter is the root mean square of the gaps between repeats, with the drift removed. A reference run between two others is a repeat too. A gain is called real only if it beats that, and the scatter of its own cars, their reference cars and the sessions that measured them. The largest of those is the figure after ±. Twins, which are configurations with the same parts, are the same car, so each one's own scatter is at least the largest difference that corrected runs show between it and a twin. They keep their own gains, the season's scatter is unchanged, and only a session's reference configuration brackets a run."
  totals    | "Promised, booked and measured" | "Promised is what the adopted parts gained when they were first tried. A step that undoes earlier changes takes back what they promised, if each had its own promise. Booked is what each adopted step gained over the one before. Measured is today's car against the starting car, back to back. The scatter of a sum grows as the root of the sum of squares."
  retests   | "Retests"                       | "At stake is what reversing a decision was measured to win, plus twice the scatter, plus any gain that its combination lost. A provisional result is at stake in full. Each later change to the car adds a quarter to the weight, or a half if it's in the same area."
}

pub view MethodButton() {
  var is_open = false

  <button
    class="ghost icon"
    aria-label="How it works"
    data-tip="How it works"
    on.click={@is_open = true}
  >
    <Icon name={icons.circle_question_mark}/>
  </button>
  if @is_open {
    <dialog.Dialog class="roomy" aria-label="How it works" on.close={@is_open = false}>
      <div class="stack">
        <h2 tabindex="-1" autofocus>"How it works"</h2>
        for topic in Topic.all {
          <div><h3>{topic.title}</h3><p class="muted">{topic.text}</p></div>
        }
        <button class="end" on.click={@is_open = false}>"Close"</button>
      </div>
    </dialog.Dialog>
  }
}
