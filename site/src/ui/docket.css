.docket {
  display: flex;
  flex-wrap: wrap;
  align-items: center;
  gap: 6px;
  min-height: 44px;
  margin-top: 7px;
  padding-top: 7px;
  border-top: 1px dashed var(--rule);
  outline: none;
}

p { flex: 1 1 auto; margin: 0 }
.tools { display: flex }
