.take-off { flex-wrap: wrap; align-content: center; row-gap: 0; height: 3rem; padding-inline: 0.3rem; font-size: 1.05rem; line-height: 1.2; }
.take-off small { flex-basis: 100%; color: inherit; }
.take-off.ready { border-color: #105636; background: #17734a; color: white; }

/* Large type: the button's words wrap. */
@media (width < 20rem) {
  .take-off { height: auto; min-height: 3rem; padding-block: 0.3rem; white-space: normal; }
}
