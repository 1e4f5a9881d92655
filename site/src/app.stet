import ./picture { Picture }

view Page() {
  <Picture/>
}
