// The stain that light leaves as it sinks through the soil, kept as layers with the newest on top.
import shading { Rgb, black, exp }
import ../ledger { Paint }
import ../paint
import ../spectrum { Hue, hue_count }
import ../tint
import ./beds { bed_count, bed_width }

pub const layer_count = 64
const steps_per_layer = 14

// `layers` has a colour for each bed of each layer, and `fresh` is gathering for the next one.
pub type Runoff { pub readonly layers: List<Rgb>, pub readonly fresh: List<Paint>, steps: Int = 0 }
  claim @fresh.size == bed_count

pub fn Runoff.new() -> Runoff {
  Runoff {
    layers: List.filled(layer_count * bed_count, black),
    fresh: List.filled(bed_count, paint.empty),
  }
}

pub fn Runoff.soak(edit self, x: F32, hue: Hue) { @fresh[beds.bed_at(x)][Int(hue)] += 1 }

// How far the layers have sunk since the newest was laid, as a share of a layer.
pub fn Runoff.sunk(self) -> F32 { F32(@steps) / F32(steps_per_layer) }

pub fn Runoff.step(edit self) {
  @steps = (@steps + 1) % steps_per_layer
  if @steps != 0 { return }

  for k in reverse bed_count..@layers.size { @layers[k] = @layers[k - bed_count] }
  landed = @fresh.map(grains => tint.of_paint(grains) / F32(hue_count * steps_per_layer))
  for bed in 0..bed_count {
    @layers[bed] = @layers[bed].mix(seeping_into(bed, landed), 0.3)
  }

  @fresh.fill(paint.empty)
}

fn seeping_into(bed: Int, landed: [Rgb]) -> Rgb {
  var sum = black
  for source, light in landed {
    sum += light * exp(F32((bed - source).abs()) * bed_width / -19)
  }

  sum
}

// Stains the soil all the way down, as if the light had always been as it is now.
pub fn Runoff.steep(edit self) {
  for k in bed_count..@layers.size { @layers[k] = @layers[k % bed_count] }
}
