import site
import ./picture { Picture }

const config = site.Config { base: "./", wasm: ["site/src/rules/contours"] }

view Page() {
  <Picture/>
}
