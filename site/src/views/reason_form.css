.terms { --field-width: 8rem }
fieldset { --gap: 0.5rem }
.set { display: grid; grid-template-columns: minmax(0, 1fr) auto; gap: 0.25rem; align-items: center }
