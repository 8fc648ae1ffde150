.schematic {
  display: block;
  width: 100%;
  border-radius: 8px;
  background: radial-gradient(var(--border) 1px, transparent 1.3px) 0 0 / 14px 14px;
}

.wire { fill: none; stroke: var(--foreground); stroke-width: 2; stroke-linecap: round; stroke-linejoin: round }
.wire.tap { stroke: var(--primary-text); stroke-width: 2.5 }
.joint { fill: var(--foreground) }
.joint.tap { fill: var(--primary-text) }
.chip { fill: var(--tint); stroke: var(--primary-text); stroke-width: 1.5 }

text { fill: var(--foreground); font-size: 15px }
.value { font-weight: 650 }
.note { fill: var(--muted-foreground); font-size: 12.5px }
.reading { font-weight: 650; font-variant-numeric: tabular-nums }
.output-volts { fill: var(--primary-text) }
