// The drawing for a round in which he marks the trapped faces.
import ./drill
import ./face_layer { Faces }
import ./marking_round
import ./mold { Mold }
import ./stage { Drawing, Guides, Plastic, face_under }

pub view MarkingDrawing() {
  <Drawing
    class.can-mark={drill.phase == :asking and drill.current is not none}
    on.click={if face_under(event) is some(face) { marking_round.toggle(face) }}
  >
    <Plastic/>
    if drill.phase != :asking { <Mold/> }
    <Guides/>
    <Faces
      key={drill.dealt.seed else 0}
      marks={marking_round.marks}
      verdicts={if drill.phase == :opened { marking_round.report.verdicts } else { [] }}
      on.toggle={marking_round.toggle(value)}
    />
  </Drawing>
}
