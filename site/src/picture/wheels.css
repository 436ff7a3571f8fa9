.wheel { fill: none; stroke: #452c17; stroke-width: 1.9; stroke-linecap: round }
.hub { fill: #2c241b }
.casing { fill: #39434c; stroke: #1d2328; stroke-width: 1 }
.turbine .rotor { stroke: #e6bd62; animation-duration: 1.2s }

/* Water that runs to the right turns a wheel clockwise only if it goes over the top. */
.rotor { animation: turn 3.5s linear infinite reverse paused }
.overshot .rotor { animation-direction: normal }
.turning .rotor { animation-play-state: running }

@keyframes turn { to { transform: rotate(360deg) } }
