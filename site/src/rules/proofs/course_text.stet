part of course_text

proof fn start_reads_back(start: Badge) {
  claim read_start(write_start(start)) == start
  claim not write_start(start).bytes.has('.')
}

proof fn windows_read_back(windows: Windows) {
  claim read_windows(write_windows(windows)) == windows
  claim not write_windows(windows).bytes.has('.')

  spec texts = windows.map(window => write_window(window))
  prove every text in texts {
    not text.bytes.has('~') and not text.bytes.has('.') and text.size > 0
  }
}
