.add-form {
  display: flex;
  flex-flow: row wrap;
  align-items: end;
  gap: 0.6rem;
  max-width: none;
  margin-top: 0.75rem;
  padding-top: 0.9rem;
  border-top: 1px solid var(--border);
}

label { flex: 1 1 5.5rem; min-width: 0; font-size: 0.87rem }
.wide-field { flex: 2 1 8rem }
input, select { width: 100%; min-width: 0; text-overflow: ellipsis }
button { align-self: end }
.form-problem { flex-basis: 100% }
