// Downloads the register, or everyone's figures.
import browser
import icons { Icon }
import json
import ../../spreadsheet { figures_csv }
import ../../state

pub view DownloadButtons() {
  <button on.click={Files.download(File([json.encode(state.register)], "voting-record.json"))}>
    <Icon name={icons.download}/>"Download the register"
  </button>
  <button
    on.click={Files.download(File([figures_csv(state.register, state.analysis)], "figures.csv"))}
  >
    <Icon name={icons.sheet}/>"Download the figures as CSV"
  </button>
}
