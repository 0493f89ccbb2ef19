// A plant as its grower is sent it.
import json { Json }
import ./climate { Care }
import ./diary { Tape }
import ./joint { Joint }
import ./season { Day }
import ./spot { Spot }
import ./state { Entry }

pub type FruitStage = flower | growing | split

pub data JointView is Json { at: Spot, has_tip: Bool, is_rooted: Bool, fruit: FruitStage? }

pub data PlantView is Json {
  name: Text,
  sown_on: Day,
  care: Care,
  soil_percent: Int,
  tapes: List<Tape>,
  cuts: List<Spot>,
  joints: List<JointView>,
}

fn fruit_stage(joint: Joint) -> FruitStage? {
  fruit = try joint.fruit
  match fruit.fate {
    :sound => if fruit.has_set() { :growing } else { :flower }
    :split(_) => :split
    :removed => none
  }
}

pub fn plant_view(entry: Entry) -> PlantView {
  plant = entry.plant
  PlantView {
    name: entry.name,
    sown_on: entry.sown_on,
    care: plant.care,
    soil_percent: plant.soil,
    tapes: plant.tapes(),
    cuts: plant.vine.cuts,
    joints: plant.vine.joints().map(joint => JointView {
      at: joint.spot,
      has_tip: joint.has_tip,
      is_rooted: joint.is_rooted,
      fruit: fruit_stage(joint),
    }),
  }
}
