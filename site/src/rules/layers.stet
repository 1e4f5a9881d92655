// Turns pieces into layers of outlines, for the canvas to draw and for the wind to go round.
import ./piece { Grown, Laid, Piece, grow, is_cut_by, is_rock, pieces_of }
import ./point { Point }
import ./rock { Pixels }
import ./terrain { RockStroke }

// One of a layer's strokes, which either adds rock or cuts all that the layer has so far.
pub data LayerStroke { laid: Laid, is_cut: Bool }

// A layer has rock at a pixel if the last stroke to cover it isn't a cut.
spec fn leaves_rock(layer: [LayerStroke], grown: Grown, pixel: Point) -> Bool {
  last = layer.last() else return false
  if last.laid.covers(grown, pixel.x, pixel.y) {
    not last.is_cut
  } else {
    leaves_rock(layer[..layer.size - 1], grown, pixel)
  }
}

// Puts pieces on layers that are each painted by themselves, so that a hole cuts nothing else.
// Pieces share a layer where they can share their holes, which saves cutting those again for each.
// A painting that hasn't been arranged takes just one.
pub fn layers_of(pieces: [Piece]) -> List<List<LayerStroke>> {
  claim every grown: Grown {
    every pixel: Point {
      (any layer in result { leaves_rock(layer, grown, pixel) })
        == (any piece in pieces { piece.has(grown, pixel.x, pixel.y) })
    }
  }

  var layers = List<List<LayerStroke>>(), layer = List<LayerStroke>()
  for at, piece in pieces {
    // The layer has yet to be cut by the next piece's holes.
    invariant at < pieces.size or layer.is_empty()
    invariant every grown: Grown {
      every pixel: Point {
        ((any done in layers { leaves_rock(done, grown, pixel) })
            or (at < pieces.size
              and leaves_rock(layer, grown, pixel)
              and not is_cut_by(pieces[at].holes, grown, pixel.x, pixel.y)))
          == (any done in pieces[..at] { done.has(grown, pixel.x, pixel.y) })
      }
    }

    if pieces.get(at + 1) is some(next) and piece.holes.ends_with(next.holes) {
      lay(edit layer, piece.body, piece.holes[..piece.holes.size - next.holes.size])
    } else {
      lay(edit layer, piece.body, piece.holes)
      layers.push(replace(edit layer, []))
    }
  }

  layers
}

fn lay(edit layer: List<LayerStroke>, body: Laid, holes: [Laid]) {
  claim every grown: Grown {
    every pixel: Point {
      leaves_rock(layer, grown, pixel)
        == ((leaves_rock(old layer, grown, pixel) or body.covers(grown, pixel.x, pixel.y))
          and not is_cut_by(holes, grown, pixel.x, pixel.y))
    }
  }

  layer.push(LayerStroke { laid: body, is_cut: false })
  for hole in holes { layer.push(LayerStroke { laid: hole, is_cut: true }) }
}

pub fn pixels_of(strokes: [RockStroke]) -> Pixels {
  claim every pixel: Point { result.has(pixel) == is_rock(strokes, pixel) }

  grown = grow(strokes)
  var rock = Pixels()
  layers = layers_of(pieces_of(strokes))
  for at, layer in layers {
    invariant every pixel: Point {
      rock.has(pixel) == any done in layers[..at] { leaves_rock(done, grown, pixel) }
    }

    rock.add_all(pixels_on(layer, grown))
  }

  rock
}

fn pixels_on(layer: [LayerStroke], grown: Grown) -> Pixels {
  claim every pixel: Point { result.has(pixel) == leaves_rock(layer, grown, pixel) }

  var rock = Pixels()
  for stroke in layer { paint(edit rock, stroke, grown) }
  rock
}

fn paint(edit rock: Pixels, stroke: LayerStroke, grown: Grown) {
  claim every pixel: Point {
    rock.has(pixel)
      == if stroke.laid.covers(grown, pixel.x, pixel.y) {
        not stroke.is_cut
      } else {
        (old rock).has(pixel)
      }
  }

  for shape in grown[stroke.laid.index] { rock.paint(shape, stroke.laid.shift, not stroke.is_cut) }
}
