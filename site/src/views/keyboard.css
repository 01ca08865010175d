.keyboard {
  position: relative;
  height: 8.4rem;
  margin-top: -1px;
  background: var(--lacquer);
  border-radius: 0 0 0.9rem 0.9rem;
  user-select: none;
}

.key {
  position: absolute;
  top: 0.6rem;
  height: 7.1rem;
  display: flex;
  flex-wrap: wrap;
  place-content: end center;
  align-items: baseline;
  gap: 0.15rem 0.35rem;
  padding: 0 0 0.4rem;
  border: 1px solid #4a4239;
  border-top: 3px solid #8f1d26;
  border-radius: 0 0 0.35rem 0.35rem;
  background: linear-gradient(#d8d0bf, #fffcf2 22%);
  box-shadow: inset 0 -4px #d9d0bc;
  color: #3b342b;
  font-size: 0.78rem;
  line-height: 1.1;
  cursor: pointer;
  touch-action: manipulation;
}

.key:focus-visible { outline-offset: -4px; }
.key.down { background: linear-gradient(#cdb06a, var(--glow) 40%); box-shadow: none; }

.black {
  z-index: 1;
  height: 4.1rem;
  border-color: #8f1d26 #000 #000;
  background: linear-gradient(#0e0c0b, #37312d);
  box-shadow: inset 0 -5px #0e0c0b, 1px 3px 4px rgb(0 0 0 / 0.4);
  color: #e3dac8;
}

.black.down { background: linear-gradient(#2a210d, #7a5d1c); }
.black .name { display: none; }
.letter { font-weight: 700; }
.name { color: #756b5c; font-size: 0.68rem; }
.heard { --emblem-width: 1.3rem; display: flex; flex-wrap: wrap; justify-content: center; width: 100%; }
