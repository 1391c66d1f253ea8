.name { font-weight: 600; white-space: nowrap }
.note { font-size: 0.84rem }
em { opacity: 0.75 }

.swatch {
  display: inline-block;
  width: 1.1em;
  height: 1.1em;
  margin-right: 0.35em;
  border-radius: 3px;
  vertical-align: -0.2em;
  background: currentColor;
  box-shadow: 0 0 0 1px rgb(0 0 0 / 0.35);
}

.is-beds { background: repeating-linear-gradient(transparent 0 3px, #0004 3px 5px), currentColor }
.is-fold { background: repeating-radial-gradient(at 50% 130%, currentColor 0 3px, #a23a16 3px 6px) }
.is-fault { background: linear-gradient(125deg, #c9805a 34%, currentColor 36% 64%, #c9805a 66%) }

.is-pipe {
  background:
    radial-gradient(at 28% 28%, #e4f2e08c 12%, transparent 15%),
    radial-gradient(at 74% 48%, #e4f2e08c 14%, transparent 17%),
    radial-gradient(at 38% 78%, #e4f2e08c 11%, transparent 14%),
    linear-gradient(#0002 0 0),
    currentColor;
}
