/* Its sky runs on from behind the sum, and stops behind the houses. */
.aftermath {
  grid-area: street;
  display: grid;
  align-items: end;
  margin-top: -1px;
  overflow: clip;
  background: var(--dawn) top / 100% 82% no-repeat;
}

svg { width: 100%; height: 100%; max-height: max(16rem, 100vh - 21rem); overflow: visible }
