// One button in a list of things to plant, found or build.

// `children` is its picture. A screen reader is given `label`, and then `description`, or `detail`
// if there's none.
pub view Choice(
  label: Str,
  title: Str,
  aside: Str,
  children: view(),
  detail: Str? = none,
  description: Str? = none,
  is_disabled: Bool = false,
  on.choose,
) {
  <li>
    <button
      class="plain choice"
      aria-label={label}
      aria-description={description else detail}
      disabled={is_disabled}
      on.click={on.choose()}
    >
      children()
      <span>
        <b>{title}</b>
        if detail is some(text) { <small>{text}</small> }
      </span>
      <small class="aside">{aside}</small>
    </button>
  </li>
}
