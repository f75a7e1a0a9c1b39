// Someone's name, and the address that shows who they really are.

// The address has a line of its own and is never cut short, so that no name can hide or alter it.
pub view Who(name: Text, address: Text, is_me: Bool = false) {
  <div class="who">
    <div class="name">
      {name}
      if is_me { " (you)" }
    </div>
    <div class="address">{address}</div>
  </div>
}
