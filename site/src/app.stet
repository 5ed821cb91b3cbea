// The page: it steps the world 60 times a second, and draws it on each frame.
import browser
import gpu
import graphics
import shading { Camera2d }
import site
import widgets/tooltips
import ./challenge_bar { ChallengeBar }
import ./chime { Chime }
import ./controls { ToolBar, TopBar }
import ./dance { Clang }
import ./drafting
import ./framing
import ./keyboard
import ./labels { HopLabels }
import ./pacing { Pacer }
import ./paint/cursor { Cursor }
import ./paint/markings { Markings }
import ./paint/picture
import ./playback
import ./pointing
import ./reports
import ./session
import ./sound
import ./tally { Tally }
import ./trial { Trial }
import ./world { World }
import ./zooming

const config = site.Config { wasm: ["site/src/world"] }

var screen: HTMLCanvasElement? = none
var has_gpu: Bool? = none
var figures = Tally {}
var last_camera: Camera2d? = none

// A browser may take its GPU away, as after a long sleep, and then have none for a while.
task find_gpu {
  loop {
    @has_gpu = await gpu.start()
    if @has_gpu == true {
      await gpu.lost()
      @has_gpu = none
    }

    await sleep(2s)
  }
}

task play {
  run while @screen is some(canvas)
  restart on playback.round_number

  var (trial, world) = new_world()
  var pacer = Pacer(await Window.next_frame())
  loop {
    pacer.note_frame(await Window.next_frame())
    if @has_gpu != true { continue }
    if not playback.is_on_trial { trial = none }
    follow_player(edit world, edit pacer)
    if edit trial is some(running) {
      advance_trial(edit running, edit world, edit pacer)
    } else {
      advance(edit world, edit pacer)
    }

    show(world, canvas)
  }
}

fn new_world() -> (Trial?, World) {
  if playback.is_on_trial and drafting.challenge is some(challenge) {
    (trial, world) = Trial.begin(challenge, drafting.plan)
    return (trial, world)
  }

  (none, World(drafting.scene, playback.weather))
}

fn follow_player(edit world: World, edit pacer: Pacer) {
  world.rebuild(drafting.plan)
  if playback.take_pump() { world.pump_out() }
  if playback.is_paused { pacer.skip() }
}

fn advance(edit world: World, edit pacer: Pacer) {
  while pacer.take_step() { ring(world.step(playback.weather, pointing.take_hand())) }
}

fn advance_trial(edit trial: Trial, edit world: World, edit pacer: Pacer) {
  while pacer.take_step() {
    ring(trial.step(edit world))

    // The frame that brings a verdict shows the trial's last step, whatever the frame rate.
    if trial.verdict(world) is some(given) {
      session.end_trial(given)
      if given.is_won { sound.play_fanfare() }
      return
    }
  }

  playback.count_down(trial.seconds_left())
}

fn ring(clangs: [Clang]) {
  for clang in clangs { sound.ring(Chime.of(clang)) }
}

fn show(world: World, canvas: HTMLCanvasElement) {
  @figures = world.tally()
  graphics.resize_to_display(canvas)
  camera = framing.camera_for(F64(canvas.width), F64(canvas.height), zooming.view_zoom)
  @last_camera = camera
  picture.draw(canvas, world.snapshot(), camera, @cursor_shown, @marks)
}

live marks: Markings? = if drafting.challenge is some(challenge) {
  Markings.of(challenge, drafting.plan, reports.has_won)
} else {
  none
}

live cursor_shown: Cursor? = match pointing.cursor {
  some(_) if playback.is_on_trial and not pointing.is_by_keys => none
  some(at) if not pointing.is_at_cloud => Cursor.of(pointing.tool, at)
  some(at) if pointing.is_by_keys => Cursor.in_sky(at)
  else => none
}

view Page() {
  <main class="dark" on.keydown={keyboard.press(event)}>
    <TopBar figures={@figures}/>
    if drafting.challenge is some(challenge) { <ChallengeBar challenge={challenge}/> }
    <canvas
      role="application"
      tabindex="0"
      aria-describedby="keys"
      aria-label="A street in cutaway, with rain pouring into the drains beneath it."
      class.at-cloud={pointing.is_at_cloud}
      class.locked={playback.is_on_trial}
      on.mount={@screen = element}
      on.pointerdown={pointing.press(event)}
      on.pointermove={pointing.move(event)}
      on.pointerup={pointing.lift(event)}
      on.pointercancel={pointing.lift(event, is_canceled: true)}
      on.wheel={pointing.turn_wheel(event)}
      on.contextmenu={event.prevent_default()}
      on.pointerleave={pointing.leave()}
      on.keydown={if @screen is some(canvas) { pointing.press_key(event, canvas) }}
      on.keyup={pointing.lift_key(event)}
      on.blur={pointing.let_go_of_keys()}
    ></canvas>
    <p id="keys">
      "Arrows move the cursor, up to the cloud. Hold Space to use the tool. + and − zoom."
    </p>
    if reports.verdict is some(given) and @last_camera is some(camera) {
      <HopLabels given={given} camera={camera}/>
    }
    <ToolBar/>
    if @has_gpu == false { <p class="no-gpu">"This page needs WebGPU."</p> }
    <tooltips.Tooltips/>
  </main>
}
