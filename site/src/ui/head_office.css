aside {
  display: flex;
  flex-wrap: wrap;
  align-items: center;
  gap: 6px 8px;
  min-height: 60px;
  padding: 6px 12px;
  border: 1px solid #e3c56b;
  border-radius: 12px;
  background: #fdf0bd;
}

.advice { flex: 1 1 14rem; margin: 0; line-height: 1.35 }
.small { background: var(--paper) }
