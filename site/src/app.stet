// The page: a canvas that fills the window, and a few words over it.
import browser
import icons { Icon }
import ./controls
import ./input
import ./report { BarnReport, NestReport, barn_names }
import ./ride
import ./rules/colony { Parent }
import ./rules/food_chain { Census }

const hints = [
  "Lead the horse with your pointer, and hold it down to canter.",
  "Press a nest to watch its parents hunt.",
]

table pronoun(parent: Parent) -> Str {
  :mother => "She"
  :father => "He"
}

var hint: Text? = none

task show_hints {
  for next in hints {
    @hint = next
    await sleep(10s)
  }

  @hint = none
}

view Page() {
  <main class="light" on.keydown={controls.press_key(event)} on.keyup={controls.lift_key(event)}>
    <canvas
      role="img"
      aria-label="A rider in a golden meadow, with swallows hunting around the horse, and rows of nests below."
      on.mount={await ride.play(element)}
      on.pointerdown={input.press_pointer(event)}
      on.pointermove={input.move_pointer(event)}
      on.pointerup={input.lift_pointer(event)}
      on.pointercancel={input.lift_pointer(event)}
    ></canvas>
    <header class.after-dark={ride.latest?.is_dark == true}>
      <h1>"Swallows at Hoof Height"</h1>
      if ride.latest is some(latest) { <InsectCounts census={latest.census}/> }
      <controls.Buttons/>
    </header>
    if ride.has_gpu == false {
      <div class="captions"><p class="notice" role="alert">"This page needs WebGPU."</p></div>
    } else if ride.latest is some(latest) {
      <ul class="signs" aria-label="Barns">
        for barn in latest.barns { <Sign barn={barn}/> }
      </ul>
      if latest.nest is not none { <Tags/> }
      <div class="captions">
        if latest.weather_notice is some(notice) {
          <p class="notice" role="status">{notice}</p>
        } else if latest.nest is none and @hint is some(hint) {
          <p class="notice" role="status">{hint}</p>
        }
        if latest.nest is some(nest) { <div class="beside-lens"><Caption nest={nest}/></div> }
      </div>
    }
    <div class="tag-ruler"></div>
    <controls.Help/>
  </main>
}

view InsectCounts(census: Census) {
  <ul class="census" aria-label="Insects">
    <li><b>{census.in_grass.with_commas()}</b>" insects in the grass"</li>
    <li><b>{census.in_air.with_commas()}</b>" in the air"</li>
    <li><b>{census.in_beaks.with_commas()}</b>" in beaks"</li>
    <li><b>{census.eaten.with_commas()}</b>" eaten"</li>
  </ul>
}

view Sign(barn: BarnReport) {
  <li>
    <h2>{barn_names[barn.id]}</h2>
    if barn.beakful is some(beakful) { <span class="beakful">{beakful.words()}</span> }
    <span>"{barn.fledged} fledged"</span>
  </li>
}

view Caption(nest: NestReport) {
  <aside class="caption" aria-label="The nest that you're watching">
    <h2>{nest.title}</h2>
    <controls.TouchButton
      class="ghost icon small"
      aria-label="Stop watching"
      on.press={input.ask(:stop_watching)}
    >
      <Icon name={icons.x}/>
    </controls.TouchButton>
    <p>{nest.brood}</p>
    for parent in Parent.all { <p><Tag parent={parent}/>" {nest.errand_of(parent)}."</p> }
    <controls.TouchButton class="small whistle" on.press={input.press_whistle(value)}>
      "Whistle"
    </controls.TouchButton>
  </aside>
}

// These follow the two birds around the picture, and match the ones in the caption.
view Tags() {
  <div class="tags" aria-hidden="true">
    for tag in ride.parent_tags {
      match tag.place {
        :on_the_wing(top_left, corner) => <Tag
          parent={tag.parent}
          class.leans-left={corner.leans_left}
          class.hangs={corner.hangs}
          style.left="{top_left.x * 100}%"
          style.top="{top_left.y * 100}%"
        />
        :in_lens(middle) => <Tag
          parent={tag.parent}
          class="in-lens"
          style.left="{middle.x * 100}%"
          style.top="{middle.y * 100}%"
        />
      }
    }
  </div>
}

view Tag(parent: Parent, ...b) {<b class="tag {parent.name}" ...>{pronoun(parent)}</b>}
