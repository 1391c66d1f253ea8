// A core's log, or a forecast's.
import ../rock/core { Run }

pub view Log(runs: [Run], ...ol) {
  <ol ...>
    for run in runs {
      <li class.ore={run.material == :ore}>
        <span>"{run.from}–{run.to} m"</span> " " <span>{run.material.title()}</span>
      </li>
    }
  </ol>
}
