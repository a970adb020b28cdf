// Finds the folders that the store's links would break without.
part of store

// Returns each folder that a link leads to or through. A link to old/../42 needs old too.
pub fn Store.folders_needed_by_links(self, edit gaps: List<Gap>) -> Set<Text> {
  claim if gaps.is_empty() { (old gaps).is_empty() }

  var folders = Set<Text>()
  for path, kind in @listing.files {
    if kind == :link {
      @trace_link(path, edit folders) catch e { gaps.push(:unreadable(e)) }
    }
  }

  folders
}

// Adds the store's folders that are on this link's way.
fn Store.trace_link(self, link: Str, edit folders: Set<Text>) {
  end = links.resolve(
    names.parent_folder(@site.root.absolute(link)),
    names.file_name(link),
    place => {
      if @site.root.relative(place) is some(path) and not @listing.files.has(path) {
        folders.add(path)
      }

      @link_text_at(place)
    },
  )

  // The scan got to the end of this link, so a loop is new.
  if end is none { fail @error(link, :changed) }
}

// Returns none unless there's a link at this absolute path, which has no link on the way.
fn Store.link_text_at(self, absolute: Str) -> Text? {
  if @site.root.is_reached_through(absolute) { return none }
  if @site.root.relative(absolute) is some(path) {
    if @listing.files.get(path) != :link { return none }
    text = file_details.link_target_in(@top, path) catch e { fail @error(path, e.reason) }
    return system.decode_file_name(text)
  }

  links.text_at(absolute)
}
