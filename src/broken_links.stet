// Notes the broken links, and all the names that could bring one back to life.
part of scans

// If the target isn't missing, the kernel gave up on it, as it does on a circle of links.
pub data BrokenLink { path: Text, target: Text, is_missing: Bool }

pub data BrokenLinks {
  links: List<BrokenLink> = [],
  // The targets of those links, and of any broken links outside the drive that they go through.
  targets: List<Text> = [],
}

const max_links_in_path = 40  // Linux's MAXSYMLINKS

fn BrokenLinks.add(edit self, root: Root, path: Str, is_missing: Bool) {
  target = target_of(root.on_disk(path))
  @links.push(BrokenLink { path, target, is_missing })
  @targets.push(target)
  if is_missing { @add_onward_targets(root, path, target) }
}

// A link may be broken only because another one is, which the scan won't meet if it's outside the
// drive. A shortcut with the name that's missing there would bring both back to life.
fn BrokenLinks.add_onward_targets(edit self, root: Root, path: Str, first_target: Str) {
  var link = root.absolute(path), target = Text(first_target)
  for _ in 0..max_links_in_path {
    link = broken_link_in(root, drives.folder_of(link), target) else return
    target = target_of(root.on_disk(link))
    @targets.push(target)
  }
}

// Follows a link's target from its folder as far as it goes. If that ends at a broken link, returns
// its absolute path.
fn broken_link_in(root: Root, folder: Str, target: Str) -> Text? {
  var path: Text = if target.starts_with("/") { "/" } else { folder }
  for name in target.split('/') {
    if name.is_empty() { continue }
    path = drives.join(path, name)
    if file_details.metadata(root.on_disk(path), follow: true) is not none { continue }
    metadata = try file_details.metadata(root.on_disk(path), follow: false)
    return if metadata.kind is :link { path } else { none }
  }

  none
}

fn target_of(link: Path) -> Text { system.decode_file_name(file_details.link_target(link)) }
