// The buttons that go through the look-alikes or suggest a square, and the words for what shows.
// They're below all the rest, so that no other button moves when the check ends.
import browser
import ../rules/grid { names_of }
import ../rules/wording { describe_suggestion, describe_telling }
import ../state/comparing
import ../state/suggesting

pub view LookAlikes() {
  if not comparing.listed.is_empty() {
    <section aria-label="Other answers">
      <div class="choices">
        <button id="show-another" on.click={comparing.show_next()}>"Show another answer"</button>
        if suggesting.is_offered {
          <button class="suggest" on.click={suggesting.ask()}>"Suggest a square"</button>
        }
      </div>
      <div class="words">
        <div role="status">
          if suggesting.shown is some(shown) {
            <p id="suggestion">{describe_suggestion(shown.square)}</p>
          }
        </div>
        <div role="status">
          if comparing.shown is some(shown) and comparing.index is some(index) {
            <p id="answer">
              "Answer {index + 1} of {comparing.listed.size}: {names_of(shown.pins)}."
            </p>
            <p id="outlined" class="sr-only">{describe_telling(shown.telling)}</p>
          }
        </div>
      </div>
      if comparing.shown is not none {
        <div class="choices">
          <Choice on.choose={comparing.use_shown()}>"Use these marks"</Choice>
          <Choice on.choose={comparing.hide()}>"Hide"</Choice>
        </div>
      }
    </section>
  }
}

// The button goes when it's pressed, so it hands the focus back. A scroll would move the plate.
view Choice(children: view(), on.choose) {
  <button
    on.click={
      on.choose()
      document.element("button#show-another").focus(prevent_scroll: true)
    }
  >
    children()
  </button>
}
