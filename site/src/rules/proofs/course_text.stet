part of course_text

proof fn start_reads_back(start: Badge) {
  claim read_start(write_start(start)) == start
  claim not write_start(start).bytes.has('.')
}

proof fn window_reads_back(window: AppWindow) {
  claim read_window(write_window(window)) == window
  claim not write_window(window).bytes.has('.') and not write_window(window).bytes.has('~')
  claim write_window(window).size > 0
}

proof fn windows_read_back(windows: Windows) {
  claim read_windows(write_windows(windows)) == windows
  claim not write_windows(windows).bytes.has('.')

  prove every window in windows {
    read_window(write_window(window)) == window
      and not write_window(window).bytes.has('.')
      and not write_window(window).bytes.has('~')
      and write_window(window).size > 0
  } by {
    window_reads_back(window)
  }

  spec texts = windows.map(window => write_window(window))
  prove write_windows(windows) == texts.join("~")
  prove every text in texts {
    not text.bytes.has('~') and not text.bytes.has('.') and text.size > 0
  }

  splits_back(texts)
  prove lists(write_windows(windows), windows)
}

proof fn splits_back(texts: [Text]) {
  require every text in texts {
    not text.bytes.has('~') and not text.bytes.has('.') and text.size > 0
  }

  spec joined = texts.join("~")
  claim not joined.has('.') and (joined.size == 0) == (texts.size == 0)
  claim if texts.size > 0 {
    joined.parts('~').size == texts.size and every i, text in texts { joined.parts('~')[i] == text }
  }

  if texts.size > 0 { splits_back(texts[..texts.size - 1]) }
}
