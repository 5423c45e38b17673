import icons { Drawing, Icon }

// The label is both the button's name and its tooltip.
pub view IconButton(label: Str, icon: Drawing, ...button) {
  <button type="button" class="ghost icon" aria-label={label} data-tip={label} ...>
    <Icon name={icon}/>
  </button>
}
