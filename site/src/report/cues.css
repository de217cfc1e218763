p { margin: 10px 0 0; color: #aeb8cc; font-size: 13px }
