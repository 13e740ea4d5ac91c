.panel { grid-row: span 2; position: sticky; top: 10px; max-height: calc(100dvh - 66px); overflow-y: auto; outline: none }

/* With no room at the side, a selected part's panel comes up from the bottom of the window. */
@media (max-width: 1260px) {
  .panel { grid-row: auto; position: static; max-height: none }

  .panel.inspecting {
    position: fixed;
    z-index: 5;
    inset: auto 0 0 auto;
    width: min(100%, 420px);
    max-height: 60dvh;
    border-radius: 12px 12px 0 0;
    box-shadow: 0 -6px 30px #0004;
  }
}
