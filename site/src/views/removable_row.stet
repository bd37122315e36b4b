// A list's row with a Remove button. `name` is what to call the thing, and `on.remove` is given the
// words to announce.
pub view RemovableRow(title: Str, detail: Str, name: Str, on.remove: Text) {
  <li>
    <div>{title} <small>{detail}</small></div>
    // The second click of a double click would land on the row that has moved up.
    <button
      class="ghost small"
      aria-label="Remove {name}"
      on.click={if event.click_count <= 1 { on.remove("Removed {name}.") }}
    >
      "Remove"
    </button>
  </li>
}
