// The screen that shows the notice and the slips, as they will be printed.
import icons { Icon }
import locale
import widgets/toasts
import ../day_heading { DayHeading }
import ../office
import ../rules/printouts { notice_for, slips_for }
import ./notice { NoticePaper }
import ./slip { SlipPaper }

table Batch | label: Str | has_notice: Bool | has_slips: Bool {
  both      | "Both"     | true             | true
  notice    | "Notice"   | true             | false
  slips     | "Slips"    | false            | true
}

live day_notice = notice_for(office.kept, office.date)
live day_slips = slips_for(office.timetable, office.sheet)

action copy_notice() {
  skip if running

  text = @day_notice.plain_text(office.timetable, "Cover for {locale.date(office.date, :full)}")
  toasts.show(
    if await Clipboard.write(text) {
      "The notice is copied."
    } else {
      "This browser wouldn't copy it."
    }
  )
}

pub view Papers() {
  var batch = Batch.both

  <div class="screen">
    <DayHeading>
      <div class="segmented" role="group" aria-label="What to print">
        for choice in Batch.all {
          <button aria-pressed={choice == @batch} on.click={@batch = choice}>{choice.label}</button>
        }
      </div>
      <button on.click={copy_notice()}><Icon name={icons.clipboard}/>"Copy as text"</button>
      <button class="primary" on.click={Window.print()}><Icon name={icons.printer}/>"Print"</button>
    </DayHeading>
    if not office.open_gaps.is_empty() {
      <p class="alert warning no-print">
        "{office.open_gaps.size.with_noun("lesson has", "lessons have")} no cover yet, and the notice says so."
      </p>
    }
    <div class="tray">
      if @batch.has_notice {
        <div class="pinboard"><NoticePaper notice={@day_notice}/></div>
      }
      if @batch.has_slips { <Slips/> }
    </div>
  </div>
}

view Slips() {
  <div class="slips" class.no-print={@day_slips.is_empty()}>
    if @day_slips.is_empty() {
      <p class="empty">"Everyone who is given cover gets a slip here."</p>
    }
    for day_slip in @day_slips { <SlipPaper slip={day_slip}/> }
  </div>
}
