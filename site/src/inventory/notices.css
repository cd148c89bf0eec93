.alert { margin: 0 0 0.75rem }

.sample {
  display: flex;
  flex-wrap: wrap;
  gap: 0.15rem 1rem;
  margin-bottom: 0.75rem;
  padding: 0.5rem 1.25rem;
  background: light-dark(#fbefc6, #332b12);
  border-radius: 10px;
}
