// How the wok's steam is shared out as it rises through a stack.
import ./basket { Basket }

// What a basket takes from the steam that reaches it. Rounding up means that any steam at all
// cooks it in the end.
pub fn share(basket: Basket, reaching: Size) -> Size {
  claim result <= reaching
  claim (result > 0) == (reaching > 0)

  (reaching * basket.thirst()).ceil_div(100)
}

// **Being colder or denser never makes a basket steal less,** of any steam that reaches it.
// Coldness is the fraction of its warming that a basket still needs.
pub proof fn colder_or_denser_never_steals_less(mild: Basket, greedy: Basket, reaching: Size) {
  require mild.dish.density <= greedy.dish.density
  require mild.chill * greedy.dish.warming <= greedy.chill * mild.dish.warming
  claim share(mild, reaching) <= share(greedy, reaching)
}

// Where one tick's steam goes. `soaked` has an entry for each basket, from the bottom up.
pub data Flow { soaked: List<Size>, escaping: Size }

// The stack is listed from the bottom up, and `wok_output` units enter it.
pub fn flow(stack: [Basket], wok_output: Size) -> Flow {
  claim result.soaked.size == stack.size

  // **No steam appears or vanishes.**
  claim result.soaked.sum() + result.escaping == wok_output

  // **Steam is stolen from above.** A basket gets its share of what those below it left.
  claim every level, basket in stack {
    result.soaked[level]
      == ((wok_output - result.soaked[..level].sum()) * basket.thirst()).ceil_div(100)
  }

  var soaked = List<Size>(), rising: Size = wok_output
  for basket in stack {
    units = share(basket, rising)
    soaked.push(units)
    rising -= units
  }

  Flow { soaked, escaping: rising }
}
