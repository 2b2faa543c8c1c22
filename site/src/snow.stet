// The snow on one square of ground. It lies in layers of equal thickness, and each remembers the
// dirt that deer left while it was on top.

pub const layer_count = 8
pub const layer_depth = 10_000
pub const deepest = layer_count * layer_depth

// A layer looks black with this much dirt, and deer add no more to it.
pub const black = 1_000

pub type Depth = Int where 0 <= it <= deepest
pub type Layer = Int where 0 <= it < layer_count

// `dirt` has an amount for each layer, from the ground up. `lowest` is the least depth that it has
// had since the world opened. Whatever has melted out lies there, and all the snow above is new.
pub type Column {
  pub readonly depth: Depth = 0,
  pub readonly lowest: Depth = 0,
  pub readonly dirt: [u16; 8] = [0; 8],
}
  claim @lowest <= @depth
  // Dirt never hangs in the air, so fresh layers are always clean.
  claim every layer in 0..layer_count { layer * layer_depth < @depth or @dirt[layer] == 0 }
  claim every layer in 0..layer_count { @dirt[layer] <= black }

// The rule, for the claims of all that holds snow: each layer that's buried `now` has the dirt that
// it had.
pub spec fn keeps_record(was: Column, now: Column) -> Bool {
  every layer in 0..layer_count {
    if (layer + 1) * layer_depth < now.depth { now.dirt[layer] == was.dirt[layer] }
  }
}

pub fn Column.bare() -> Column { Column {} }

// The same snow, as if it had all been there before the world opened.
pub fn Column.aged(self) -> Column { Column { ..self, lowest: @depth } }

// The layer that's showing, or none on bare ground.
pub fn Column.top(self) -> Layer? {
  claim (result is none) == (@depth == 0)
  claim if result is some(top) { top * layer_depth < @depth <= (top + 1) * layer_depth }

  if @depth == 0 { none } else { (@depth - 1) / layer_depth }
}

// New snow buries the old layers just as they are.
pub fn Column.cover(edit self, amount: Depth) {
  claim @depth == min(old @depth + amount, deepest) and @dirt == old @dirt
  claim @lowest == old @lowest

  // A layer's worth hides any marks, except those in the last layer that there's room for.
  claim if amount >= layer_depth and old @depth <= deepest - layer_depth {
    @top() is some(top) and @dirt[top] == 0
  }

  @depth = min(@depth + amount, deepest)
}

// Only the layer that's showing gets dirty.
pub fn Column.soil(edit self, amount: u16) {
  claim @depth == old @depth and @lowest == old @lowest
  claim every layer in 0..layer_count {
    @dirt[layer]
      == if @top() == layer { min((old @dirt)[layer] + amount, black) } else { (old @dirt)[layer] }
  }

  top = @top() else return
  @dirt[top] = u16(min(Int(@dirt[top]) + amount, black))
}

// When a layer goes, half of its dirt settles on the one below, or as much as makes that black.
// Returns the rest, which washes out onto the ground.
pub fn Column.melt(edit self, amount: Depth) -> Int {
  require amount <= layer_depth
  claim @depth == max(old @depth - amount, 0) and @lowest == min(old @lowest, @depth)
  claim result >= 0 and @dirt.sum(dirt => Int(dirt)) + result == (old @dirt).sum(dirt => Int(dirt))

  // A layer that's still buried keeps its record, and one that has come to light is no paler.
  claim keeps_record(old self, self)
  claim if @top() is some(layer) { @dirt[layer] >= (old @dirt)[layer] }

  // No dirt moves until the top layer has gone, and then the next one shows the marks of both.
  claim if @top() == old @top() { @dirt == old @dirt and result == 0 }
  claim if @top() is some(layer) and @top() != old @top() {
    @dirt[layer] == min((old @dirt)[layer] + (old @dirt)[layer + 1] / 2, black)
  }

  top = @top() else return 0
  @depth = max(@depth - amount, 0)
  @lowest = min(@lowest, @depth)
  if @depth > top * layer_depth { return 0 }

  freed = replace(edit @dirt[top], 0)
  if top == 0 { return freed }
  settled = min(freed / 2, black - @dirt[top - 1])
  @dirt[top - 1] += settled
  freed - settled
}
