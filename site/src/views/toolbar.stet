// The buttons in the corner of the park.
import icons { Icon }
import ../sound
import ./stage

pub view Toolbar(on.open_diary, on.open_album, on.open_help) {
  // Space presses the button that has the focus, and isn't a shortcut here.
  <div class="tools" on.keydown={if event.key == " " { event.stop_propagation() }}>
    <button aria-pressed={stage.is_overhead} on.click={stage.switch_view()}>
      <Icon name={icons.map}/><span>"From above"</span>
    </button>
    <button on.click={on.open_diary()}><Icon name={icons.book_open}/><span>"Diary"</span></button>
    <button on.click={on.open_album()}><Icon name={icons.images}/><span>"Album"</span></button>
    <button on.click={on.open_help()}><Icon name={icons.info}/><span>"How it works"</span></button>
    <button class="icon" aria-label="Sound" aria-pressed={sound.is_on} on.click={sound.toggle()}>
      <Icon name={if sound.is_on { icons.bell } else { icons.bell_off }}/>
    </button>
  </div>
}
