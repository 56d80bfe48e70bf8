// One answer to a question, drawn as a tile that holds a radio button.
pub view Option(group: HtmlName, label: Str, is_chosen: Bool, on.choose, children: view()) {
  <label class="option">
    <input
      type="radio"
      name={group}
      aria-label={label}
      checked={is_chosen}
      on.change={on.choose()}
    />
    <span><strong>{label}</strong> children()</span>
  </label>
}
