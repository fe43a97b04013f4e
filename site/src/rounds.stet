// The three kinds of round. No other view asks which kind it's in: each kind has its own drawing
// and its own panel, which it builds from the pieces in stage.stet and panel.stet.
import ./aiming_layer { AimingDrawing }
import ./aiming_panel { AimingPanel }
import ./drill
import ./marking_layer { MarkingDrawing }
import ./marking_panel { MarkingPanel }
import ./slide_layer { SlideDrawing }
import ./slide_panel { SlidePanel }
import ./stage { Stage }

pub view Round() {
  // The stage outlasts a round, since it may have the focus.
  <Stage>
    match drill.puzzle.task {
      :mark => <MarkingDrawing/>
      :aim => <AimingDrawing/>
      :slide => <SlideDrawing/>
    }
  </Stage>
  match drill.puzzle.task {
    :mark => <MarkingPanel/>
    :aim => <AimingPanel/>
    :slide => <SlidePanel/>
  }
}

pub fn go_to_next_part() {
  drill.deal()
  match drill.puzzle.task {
    :mark | :slide => Window.focus("drawing")
    :aim => Window.focus("swing")
  }
}
