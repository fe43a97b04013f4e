// The drawing for a round in which he frees undercuts with slides.
import ./callouts { Callout, callouts, letter_radius }
import ./drill
import ./face_layer { Faces }
import ./frame { svg_points }
import ./mold { Mold }
import ./slide_round
import ./slide_steel { Slides }
import ./slides { Slide }
import ./stage { Drawing, Guides, Plastic }
import ./undercuts { letter }

live placed = callouts(slide_round.undercuts, drill.surfaces, drill.frame)

pub view SlideDrawing() {
  live freed = slide_round.report.freed.flat_map(it => it.among(drill.surfaces)).map(it => it.face)

  <Drawing>
    <Plastic/>
    if drill.phase != :asking {
      <Mold freed={@freed} waits_for_slides={slide_round.has_slides}/>
      <Slides/>
    }
    <Guides/>
    <Undercuts/>
    if drill.phase != :asking { <Obstacles/> }
    if drill.phase == :opened { <Faces/> }
  </Drawing>
}

// Each undercut is highlighted and lettered, and has an arrow if he has given it a slide.
view Undercuts() {
  <g class="undercuts">
    for position, callout in @placed key position {
      undercut = slide_round.undercuts[position]
      is_wrong = drill.phase == :opened and slide_round.report.wrong.has(undercut)
      <g id="undercut-{position}" class="undercut" class.wrong={is_wrong}>
        if drill.phase == :asking { <polygon points={svg_points(callout.corners)}/> }
        <polyline points={svg_points(callout.corners)}/>
        <Letter name={letter(position)} callout={callout}/>
        if slide_round.choices.get(position) is some(:slide(slide)) {
          <SlideArrow slide={slide} callout={callout}/>
        }
      </g>
    }
  </g>
}

// A band from each slide that catches to what's in its way, which is picked out.
view Obstacles() {
  <g class="obstacles">
    for index, obstacle in slide_round.in_the_way.flat_map(it => it) key index {
      (start, end) = (drill.frame.place_line(obstacle.start), drill.frame.place_line(obstacle.end))
      <polygon points={svg_points([start.from, start.to, end.to, end.from])}/>
      <line x1={end.from.x} y1={end.from.y} x2={end.to.x} y2={end.to.y}/>
    }
  </g>
}

view Letter(name: Str, callout: Callout) {
  (from, at) = (callout.middle, callout.letter)

  <line class="leader" x1={from.x} y1={from.y} x2={at.x} y2={at.y}/>
  <circle cx={at.x} cy={at.y} r={letter_radius}/>
  <text x={at.x} y={at.y}>{name}</text>
}

// While he chooses, a line goes on from the arrow, for sighting what's in its way.
view SlideArrow(slide: Slide, callout: Callout) {
  <g
    class="slide-arrow"
    transform="translate({callout.middle.x} {callout.middle.y}) rotate({slide.heading()})"
  >
    if drill.phase == :asking { <line y1="-60" y2="-1200"/> }
    <path d="M0 -62 L12 -42 H3.5 V0 H-3.5 V-42 H-12 Z"/>
  </g>
}
