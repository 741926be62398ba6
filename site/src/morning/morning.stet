// The screen on which the morning's work is done.
import ../day_heading { DayHeading }
import ./lessons { Lessons }
import ./register { Register }

pub view Morning() {
  <div class="screen morning">
    <DayHeading></DayHeading>
    <div class="desk">
      <Register/>
      <Lessons/>
    </div>
  </div>
}
