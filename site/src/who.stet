// Someone's name, and the address that shows who they really are.

// The address has a line of its own and is never cut short, so that no name can hide or alter it.
pub view Who(name: Text, address: Text, is_me: Bool = false) {
  <div class="who">
    <div class="name">
      {name}
      if is_me { " (you)" }
    </div>
    <div class="address">{shown_address(address)} <AddressMark address={address}/></div>
  </div>
}

// A capital i looks like an l. Only A to Z change, or the Kelvin sign would become a plain k.
pub fn shown_address(address: Str) -> Text { address.lower_ascii() }

// This goes after an address, wherever one is shown.
pub view AddressMark(address: Text) {
  live codes = unusual_in(address).map(char => "U+{Int(char).hex(4).upper_ascii()}")

  if not @codes.is_empty() {
    <div class="unusual warning">"Unusual characters: {@codes.join(" ")}"</div>
  }
}

// Gives them in order of first appearance.
fn unusual_in(address: Str) -> List<Char> {
  // It has each character that's outside ASCII once, and no others.
  claim every char: Char {
    result.count(it => it == char)
      == if Int(char) > 127 and utf8_chars(address).has(Int(char)) { 1 } else { 0 }
  }

  var found = List<Char>()
  for char in address.chars {
    if char > '\u{7f}' and not found.has(char) { found.push(char) }
  }

  found
}
