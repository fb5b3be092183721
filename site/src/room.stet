// Room for words that change as the scope is worked. If they changed the height of anything, the
// scope would move under the finger that's on it.

// This is as tall as the tallest of `texts`, at any width and in any font.
pub view Room(texts: [Str], children: view()) {
  <span class="room">
    <span>children()</span>
    for i, text in texts key i { <span class="stand-in" data-text={text}></span> }
  </span>
}
