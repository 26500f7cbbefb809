.ranges { display: grid; grid-template-columns: minmax(0, 1fr); gap: 2px; container-type: inline-size; font-size: 0.72rem; line-height: 1.05rem; }
.axis { position: relative; height: 1.05rem; margin-top: -0.3rem; color: var(--muted-foreground); }
.axis span { position: absolute; translate: -50%; }

.band { position: relative; height: 1.05rem; border-radius: 3px; transition: margin 0.2s, width 0.2s; }
.band span { display: block; padding-inline: 0.4rem; overflow: hidden; font-weight: 550; text-overflow: ellipsis; white-space: nowrap; }
.label-after span, .label-before span { position: absolute; }
.label-after span { left: 100%; }
.label-before span { right: 100%; }

.must-be-on { background: color-mix(in srgb, var(--dot-in) 20%, transparent); }

.must-be-off {
  background: repeating-linear-gradient(135deg, color-mix(in srgb, var(--dot-blocked) 70%, transparent) 0 3px, transparent 3px 6px);
}
