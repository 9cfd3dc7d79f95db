// The clipboard. It's a port, so that a test can have it refuse.

pub port Copier {
  // Returns false if the browser refused.
  write(text: Str) within forever -> Bool
}

pub data BrowserCopier {}

pub BrowserCopier is Copier {
  fn write(self, text: Str) -> Copier.write { :ok(await Clipboard.write(text)) }
}
