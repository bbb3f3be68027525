// The buttons in the corner of the park.
import icons { Icon }
import ./stage

pub view Toolbar(on.open_diary) {
  <div class="tools">
    <button aria-pressed={stage.is_overhead} on.click={stage.switch_view()}>
      <Icon name={icons.map}/><span>"From above"</span>
    </button>
    <button on.click={on.open_diary()}><Icon name={icons.book_open}/><span>"Diary"</span></button>
  </div>
}
