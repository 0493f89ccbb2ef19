// Places on a vine. The main vine runs from the crown, m0, out to m15. Each of its joints but the
// crown can carry a side vine, so m7's is m7s1 to m7s4.

pub const main_length = 15
pub const side_length = 4

pub type AlongMain = Int where 0 <= it <= main_length
pub type AlongSide = Int where 0 <= it <= side_length

pub data Spot { main: AlongMain, side: AlongSide = 0 } where main > 0 or side == 0

pub const crown = Spot { main: 0 }

// Every place that a vine can reach, from the crown outward.
pub const plot: List<Spot> = all_spots()

fn all_spots() -> List<Spot> {
  var spots: List<Spot> = [crown]
  for main in 1..=main_length {
    for side in 0..=side_length { spots.push(Spot { main, side }) }
  }

  spots
}

pub proof fn is_in_plot(spot: Spot) {
  claim plot.has(spot)

  prove plot[max(5 * spot.main + spot.side - 4, 0)] == spot
}

pub Spot is Shown {
  fn text(self) -> Text {
    if @side == 0 { "m{@main}" } else { "m{@main}s{@side}" }
  }
}

pub Spot is FromText {
  misfit = "must be a joint from m0 to m15, or on a side vine from m1s1 to m15s4"

  fn read(text: Str) -> Spot? {
    (before, after) = (try text.strip_prefix("m")).cut('s')
    main = try AlongMain.of(try before.to_int())
    side = try AlongSide.of(if after is some(digits) { try digits.to_int() } else { 0 })
    if main == 0 and side > 0 { return none }
    spot = Spot { main, side }
    if "{spot}" == text { spot } else { none }
  }
}

// Whether a joint that grows here comes with a flower.
pub fn Spot.flowers(self) -> Bool {
  if @side == 0 { @main >= 6 and @main % 3 == 0 } else { @side == 3 and @main % 2 == 0 }
}

pub fn Spot.is_at_edge(self) -> Bool {
  if @side == 0 { @main == main_length } else { @side == side_length }
}

// The number of stems between two joints.
pub fn Spot.distance(self, other: Spot) -> Size {
  if @main == other.main { return (@side - other.side).abs() }
  @side + (@main - other.main).abs() + other.side
}

// Whether the way from this joint to the crown goes through the stem that leads into `cut`.
pub fn Spot.is_beyond(self, cut: Spot) -> Bool {
  claim if cut != crown {
    result == (@distance(cut) + cut.distance(crown) == @distance(crown))
  }

  if cut.side == 0 { @main >= cut.main } else { @main == cut.main and @side >= cut.side }
}

// Whether a tip that's here would grow to `other`, given time.
pub spec fn Spot.leads_to(self, other: Spot) -> Bool {
  if @side == 0 { other.main > @main } else { other.main == @main and other.side > @side }
}
