.replacements :global(td.wrap) { overflow-wrap: anywhere }
