.figures {
  display: flex;
  flex-wrap: wrap;
  gap: 0 1rem;
  margin: 0;
  color: var(--muted-foreground);
  font-size: 0.8125rem;
}

.figures b { color: var(--foreground); font-weight: 600 }
