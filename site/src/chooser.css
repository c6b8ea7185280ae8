form {
  display: flex;
  flex-flow: row wrap;
  align-items: end;
  gap: 0.5rem;
}

label {
  flex: 1 1 8rem;
}
