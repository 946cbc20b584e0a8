// A box near the top of a screen, which says what has happened and may offer a button.
pub view Notice(headline: Str, is_warning: Bool = true, children: view(), ...div) {
  <div class="alert" class.warning={is_warning} ...>
    <div class="stack lines">
      <strong>{headline}</strong>
      children()
    </div>
  </div>
}
