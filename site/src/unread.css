.unread {
  display: flex;
  flex-wrap: wrap;
  gap: 0.3rem;
  align-items: center;
  margin-bottom: 0.8rem;
}

p { margin: 0; }
.row { margin-left: auto; }
