// Returns a function that picks one item of a list. A seed always gives the same picks.
export function drawer(seed) {
  let state = seed
  return items => {
    state = (Math.imul(state, 1_664_525) + 1_013_904_223) >>> 0
    return items[Math.floor(state / 2 ** 32 * items.length)]
  }
}
