header { display: flex; justify-content: space-between; align-items: baseline }
.lines { display: grid; gap: 0; margin: -6px 0; padding: 0; list-style: none; outline: none }
.lines:empty { display: none }

li { display: grid; grid-template-columns: auto 1fr auto; gap: 4px 10px; align-items: center; margin: 0; padding: 9px 0 }
li + li { border-top: 1px solid var(--border) }
.about { display: grid; line-height: 1.3 }
li .about { grid-area: 1 / 2 / 2 / -1 }
.about b { font-weight: 600 }

.short, .gone { grid-column: 2 / -1; font-size: .8rem; line-height: 1.3 }

.controls { grid-column: 2 / -1; display: flex; gap: 8px; align-items: center }
.controls :global(:is(button, input, select)) { min-height: 28px; height: 28px; padding-block: 0 }
.controls select { width: 92px }
.in-set select { border-color: var(--primary-text); background-color: var(--selected); color: var(--primary-text) }
.remove { width: 28px; min-width: 28px; margin-inline-start: auto }
.line-total { grid-area: 1 / 3; align-self: start; font-weight: 600; line-height: 1.3 }

.stepper { display: flex; border: 1px solid var(--input); border-radius: var(--radius) }
.stepper :global(:is(button, input)) { padding-inline: 0; border: 0; background: none; box-shadow: none }
.stepper button { width: 28px }
.stepper :global(input) { width: 36px; text-align: center }

@media (pointer: coarse) {
  .controls :global(:is(button, input, select)) { height: 38px }
  .stepper button { width: 36px }
}
