.example { display: grid; padding-block: 0.25rem; text-align: start; }
.foot { margin-top: auto; }
#summary { margin-inline-start: auto; }

/* This swatch is the key to the table's filled cells. */
#summary::before {
  content: "";
  display: inline-block;
  width: 0.75em;
  height: 0.75em;
  margin-inline-end: 0.4em;
  border-radius: 3px;
  background: var(--best);
}
