.summary { display: none }

@media screen and (max-width: 60rem) {
  .summary {
    position: sticky;
    bottom: 0.6rem;
    z-index: 1;
    display: flex;
    align-items: center;
    gap: 0.5rem;
    padding: 0.7rem 0.8rem;
    border-radius: 10px;
    background: var(--primary);
    box-shadow: 0 4px 14px #00000045;
    color: var(--primary-foreground);
    font-size: 0.8rem;
  }

  .summary span { flex: 1 }
}
