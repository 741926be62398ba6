// The screen on which the morning's work is done.
import icons { Icon }
import ../day_heading { DayHeading }
import ../office
import ../screens
import ./lessons { Lessons }
import ./picker { Picker }
import ./picking
import ./register { Register }

const hints = [
  ("A", "tick by name"), ("↑ ↓", "choose a lesson"), ("1–9", "assign"), ("C", "assign by name"),
  ("R", "reopen"), ("K", "keep on"), ("F", "fill the rest"), ("Esc", "leave a field"),
  ("?", "all keys"),
]

pub view Morning() {
  <div class="screen morning">
    <DayHeading>
      <button disabled={office.open_gaps.is_empty()} on.click={picking.fill_the_rest()}>
        <Icon name={icons.wand_sparkles}/>"Fill the rest"
      </button>
      <button class="primary" on.click={screens.show(:papers)}>
        <Icon name={icons.printer}/>"Review and print"
      </button>
    </DayHeading>
    <div class="desk">
      <Register/>
      <Lessons/>
      <Picker/>
    </div>
    <p class="hints">
      for (keys, meaning) in hints key keys { <span><kbd>{keys}</kbd> " {meaning}"</span> }
    </p>
  </div>
}
