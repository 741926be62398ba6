import icons { Icon }
import site
import widgets/toasts
import ./morning/morning { Morning }
import ./office

const config = site.Config { base: "./" }

view Page() {
  <div class="app">
    <header class="bar">
      <div class="masthead">
        <Icon name={icons.sunrise}/>
        <b>"Morning Cover Sheet"</b>
        <span>{office.timetable.name}</span>
      </div>
    </header>
    <main><Morning/></main>
    <toasts.ToastList/>
  </div>
}
