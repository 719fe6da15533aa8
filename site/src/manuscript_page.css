/* Paper is white in the dark too, and what isn't drawn yet is in blue pencil. */
.manuscript { display: block; width: 100%; --pencil: #a9cfee; --sumi: #22201e }
.paper { fill: #fffefb; stroke: #b9b3a8 }
.panel, .figure { fill: none; stroke: var(--pencil); stroke-linejoin: round }
text { fill: var(--sumi); font: 700 23px var(--font-heading); font-variant-numeric: lining-nums }

.inking-under_way .figure, .inking-done .panel { stroke: var(--sumi) }
.inking-done .figure { fill: var(--sumi); stroke: none }
.backgrounds-under_way .panel { fill: #d9eaf9 }
.backgrounds-done .panel { fill: #6aaae0 }
.marked .panel { fill: none }
