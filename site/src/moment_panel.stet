// Stopping time, winding it back, and making a poster or a study of it.
import icons { Icon }
import ./playback
import ./poster_dialog
import ./shelf

pub view MomentPanel() {
  <section class="moment">
    <header>
      <h2>"Keep a moment"</h2>
      <small>"Missed it? Wind back to it."</small>
    </header>
    <div class="setting">
      <button class="freeze" on.click={playback.toggle()}>
        if playback.is_frozen {
          <Icon name={icons.play}/>
          "Resume"
        } else {
          <Icon name={icons.pause}/>
          "Freeze"
        }
      </button>
      <input
        type="range"
        aria-label="Wind back"
        min="0"
        max={playback.last_position}
        disabled={playback.last_position == 0}
        value={playback.position}
        on.pointerdown={playback.freeze()}
        on.input={playback.wind_to(value)}
      />
      <button class="primary" on.click={poster_dialog.open()}>
        <Icon name={icons.image}/>"Poster"
      </button>
    </div>
    <div class="setting keep">
      <button on.click={shelf.keep()}><Icon name={icons.bookmark_plus}/>"Keep"</button>
      <small>"Puts this picture on the shelf below, to work on later."</small>
    </div>
  </section>
}
