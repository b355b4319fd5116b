// The stack of baskets on the wok, and the cook's hands, which lift part of it and slip baskets in
// and out at the gap.
import ./basket { Basket, heat }
import ./steam { Flow }

const grip_ticks = 2
const ticks_per_lifted_basket = 2
const slip_ticks = 3

pub type Tower {
  // The units of steam that enter the stack in each tick.
  pub readonly wok_output: Size,
  // From the bottom up, including any that are lifted.
  pub readonly baskets: List<Basket> = [],
  // How many baskets are below the place where the cook works. So 0 is right on the wok.
  pub readonly marker: Size = 0,
  // Whether the baskets above the marker are in the air.
  pub readonly is_lifted: Bool = false,
  // The ticks until the cook's hands are free.
  pub readonly busy_ticks: Size = 0,
}
  claim @marker <= @baskets.size
  claim if @is_lifted { @marker < @baskets.size }
  claim every method { @wok_output == old @wok_output }

pub fn Tower.new(wok_output: Size) -> Tower { Tower { wok_output } }

// How many baskets are on the steam.
pub fn Tower.standing_count(self) -> Size {
  // The claims below rest on this count, so it has its own.
  claim result + (if @is_lifted { @baskets[@marker..].size } else { 0 }) == @baskets.size

  if @is_lifted { @marker } else { @baskets.size }
}

// The basket just below the marker, which is the one that would be slipped out.
pub fn Tower.marked(self) -> Basket? { @baskets.get(@marker - 1) }

// Whether nothing rests on the marked place.
pub fn Tower.has_gap(self) -> Bool { @standing_count() == @marker }

pub fn Tower.can_slip(self) -> Bool { @has_gap() and @busy_ticks == 0 }

pub fn Tower.flow(self) -> Flow { steam.flow(@baskets[..@standing_count()], @wok_output) }

pub fn lift_ticks(count: Size) -> Int { grip_ticks + ticks_per_lifted_basket * count }

pub proof fn taller_takes_longer(shorter: Size, taller: Size) {
  require shorter < taller
  claim 0 < lift_ticks(shorter) < lift_ticks(taller)
}

// Lifts everything above the marker. Those baskets are off the steam from now on.
pub fn Tower.lift(edit self) {
  proved require not @has_gap() and @busy_ticks == 0
  claim @baskets == old @baskets and @marker == old @marker and @is_lifted
  claim @busy_ticks == lift_ticks(@baskets.size - @marker)

  @is_lifted = true
  @busy_ticks = lift_ticks(@baskets.size - @marker)
}

pub fn Tower.set_back(edit self) {
  claim @baskets == old @baskets and @marker == old @marker and not @is_lifted

  @is_lifted = false
}

// Sets back whatever is lifted, since the gap can't move.
pub fn Tower.move_marker(edit self, marker: Size) {
  proved require marker <= @baskets.size
  claim @baskets == old @baskets and @marker == marker and not @is_lifted

  @is_lifted = false
  @marker = marker
}

// The new basket becomes the marked one.
pub fn Tower.slip_in(edit self, basket: Basket) {
  proved require @can_slip()
  claim @baskets == (old @baskets)[..old @marker] + [basket] + (old @baskets)[old @marker..]
  claim @marked() == some(basket) and @is_lifted == old @is_lifted
  claim @busy_ticks > 0

  @baskets.insert(@marker, basket)
  @marker += 1
  @busy_ticks = slip_ticks
}

// Removes the marked basket.
pub fn Tower.slip_out(edit self) -> Basket {
  proved require @can_slip() and @marker > 0
  claim old @baskets == @baskets[..@marker] + [result] + @baskets[@marker..]
  claim @marker == old @marker - 1 and @is_lifted == old @is_lifted
  claim @busy_ticks > 0

  @marker -= 1
  @busy_ticks = slip_ticks
  @baskets.remove(@marker)
}

// Lets one tick pass, and returns the steam that escaped.
pub fn Tower.tick(edit self) -> Size {
  claim @marker == old @marker and @is_lifted == old @is_lifted
  claim @busy_ticks == max(old @busy_ticks - 1, 0)

  // **Order.** Every basket stays at its height.
  claim @baskets.size == old @baskets.size
  claim every level, basket in @baskets { basket.dish == (old @baskets)[level].dish }

  // **No steam appears or vanishes,** going by the heat that the baskets really gain.
  claim total_heat(@baskets[..@standing_count()]) + result
    == total_heat((old @baskets)[..@standing_count()]) + @wok_output

  // **Each share goes to its own basket.**
  spec shares = (old self).flow().soaked
  claim every level in 0..@standing_count() {
    @baskets[level] == (old @baskets)[level].soaked(shares[level])
  }

  claim result == (old self).flow().escaping

  // **Steam is stolen only from above.** This doesn't go by `flow`: what a basket gains follows
  // from its own thirst, and from the heat that those below it really gained.
  claim every level in 0..@standing_count() {
    was = (old @baskets)[level]
    stolen = total_heat(@baskets[..level]) - total_heat((old @baskets)[..level])
    heat(@baskets[level]) - heat(was) == ((@wok_output - stolen) * was.thirst()).ceil_div(100)
  }

  // **Lifted baskets get no steam, and cool.**
  claim every level in @standing_count()..@baskets.size {
    @baskets[level] == (old @baskets)[level].cooled()
  }

  flow = @flow()
  standing = @standing_count()
  @baskets =
    steamed(@baskets[..standing], flow.soaked) + @baskets[standing..].map(basket => basket.cooled())

  if @busy_ticks > 0 { @busy_ticks -= 1 }
  flow.escaping
}

fn steamed(stack: [Basket], soaked: [Size]) -> List<Basket> {
  proved require soaked.size == stack.size
  claim result.size == stack.size
  claim every level, basket in result { basket == stack[level].soaked(soaked[level]) }
  claim total_heat(result) == total_heat(stack) + soaked.sum()
  claim every level in 0..stack.size {
    total_heat(result[..level]) == total_heat(stack[..level]) + soaked[..level].sum()
  }

  var after = List<Basket>()
  for level, basket in stack {
    invariant total_heat(after) == total_heat(stack[..level]) + soaked[..level].sum()
    invariant every below in 0..level {
      total_heat(after[..below]) == total_heat(stack[..below]) + soaked[..below].sum()
    }

    after.push(basket.soaked(soaked[level]))
  }

  after
}

pub spec fn total_heat(stack: [Basket]) -> Int { stack.sum(basket => heat(basket)) }
