// Words that change as a dial is turned. They always take the room of the longest, since a line
// more or less would move the dials under the player's hand.
pub view Steady(longest: Str, children: view()) {
  <span class="steady" data-longest={longest}><span>children()</span></span>
}
