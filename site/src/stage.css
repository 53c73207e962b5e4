.stage {
  overflow-x: auto;
  border-radius: 14px;
  box-shadow: 0 10px 30px rgb(0 0 0 / 0.35);
}

svg { display: block; width: 100%; max-width: none; user-select: none }
.street { position: relative }
