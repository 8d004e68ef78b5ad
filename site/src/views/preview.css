/* The frame keeps its size while the sheet in it is trimmed. */
.frame {
  display: grid;
  place-items: center;
  height: clamp(16rem, 100dvh - 15rem, 38rem);
  container-type: size;
}

@media (max-width: 52rem) {
  .frame { height: 92vw; }
}
